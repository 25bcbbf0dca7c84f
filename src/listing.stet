// Lists the real drive. Nothing here follows a link or opens a file.
import file_details
import file_trees
import io
import system
import ./drive { Drive, Entry, Stamp }
import ./names

// Adds everything below `top` to `drive`. A folder that can't be listed is marked as unread, and so
// is another disk that's mounted there, unless `crosses_mounts` is set.
pub fn fill(edit drive: Drive, top: io.Folder, crosses_mounts: Bool) {
  device = file_details.metadata_of(top).device
  file_trees.walk_in(top, found => {
    place = names.split(system.decode_file_name(found.relative_path))
    if found.event is :failed(reason) { record_failure(edit drive, place, reason) }
    if found.event is not :found(_) { return :skip }

    examined = examine(found) catch e {
      record_failure(edit drive, place, e.reason)
      return :skip
    }

    (entry, its_device) = examined else return :skip
    drive.add(place[..place.size - 1], place[place.size - 1], entry)
    if entry is :folder and its_device != device and not crosses_mounts {
      drive.mark_unread(place, "another disk is mounted here (see --cross-mounts)")
      return :skip
    }

    :enter
  })
}

fn record_failure(edit drive: Drive, place: [Text], reason: system.FsError) {
  if drive.standing(place) is :present { return drive.mark_unread(place, "{reason}") }

  // The name was listed, but couldn't even be examined. If that was denied, the fault lies with its
  // folder, which may be listed but not searched.
  folder = place[..place.size - 1]
  drive.add(folder, place[place.size - 1], :other)
  drive.mark_unread(if reason is :denied { copy folder } else { copy place }, "{reason}")
}

// Returns the entry and the device that it's on, or none if it has just been removed.
fn examine(found: file_trees.WalkEntry) -> (Entry, Int)? {
  metadata = try file_trees.metadata_of(found)
  entry: Entry = match metadata.kind {
    :file => :file(Stamp { size: metadata.size, modified: metadata.modified.seconds })
    :folder => :folder
    :link => :link(system.decode_file_name(file_trees.link_target_of(found)))
    :pipe | :socket | :char_device | :block_device | :unknown => :other
  }

  (entry, metadata.device)
}
