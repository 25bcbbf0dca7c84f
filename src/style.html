<style>
  :root {
    color-scheme: light dark;
    --paper: light-dark(#fbfaf7, #1b1b1d);
    --ink: light-dark(#222, #e8e6e1);
    --faint: light-dark(#666, #a3a19c);
    --rail: light-dark(#c9c5bc, #4b4a48);
    --tint: var(--faint);
  }
  body { max-width: 64rem; margin: 2rem auto; padding: 0 1rem; background: var(--paper); color: var(--ink); font: 15px/1.45 system-ui, sans-serif; overflow-wrap: anywhere; }
  h1 { margin: 0; font: 2rem Georgia, serif; }
  h2 { margin: 2rem 0 0.4rem; font-size: 1rem; }
  ul { margin: 0.3rem 0 0; padding-left: 1.1rem; }
  header { margin-bottom: 1.5rem; }
  header p { margin: 0.3rem 0; }
  .name { font-family: ui-monospace, monospace; font-weight: 600; }
  .remark, .key, .trace { color: var(--faint); font-size: 0.9em; }

  .row { display: flex; break-inside: avoid; }
  .row > i { flex: none; position: relative; width: 1rem; margin-left: 0.6rem; }
  .rail::before, .fork::before, .end::before { content: ""; position: absolute; top: 0; bottom: 0; border-left: 1px solid var(--rail); }
  .end::before { height: 1.2rem; }
  .fork::after, .end::after { content: ""; position: absolute; top: 1.2rem; left: 0; right: 0.2rem; border-top: 1px solid var(--rail); }

  .folder { margin: 0.2rem 0; padding: 0.25rem 0.3rem; }
  .folder.missing { padding-inline: 0.6rem; border: 1px dashed var(--tint); border-radius: 4px; }
  .card { flex: 1; display: flex; gap: 1rem; align-items: flex-start; margin: 0.2rem 0; padding: 0.3rem 0.6rem; border: 1px dashed var(--tint); border-left: 4px solid var(--tint); border-radius: 4px; }
  .card > div { flex: 1; }
  .card img { max-width: 12rem; max-height: 9rem; margin: 0.2rem 0; background: #fff; outline: 1px solid var(--rail); }
  .verdict { color: var(--tint); font-size: 0.8em; font-weight: 700; text-transform: uppercase; }
  .lost, .missing { --tint: light-dark(#b3261e, #ff8a80); }
  .maybe_moved { --tint: light-dark(#8f5b00, #f0b657); }
  .moved { --tint: light-dark(#1e7040, #7fd6a0); }
  .unknown { --tint: light-dark(#46569e, #a5b3f5); }
  .card.guess { border-style: dotted; }
  .guess .name { font-style: italic; font-weight: 400; }
</style>
