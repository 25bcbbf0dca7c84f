#!/bin/sh
# Surveys a drive that's large in each way that could make a step quadratic or overflow the stack.
set -eu

mkdir -p desk/frames desk/pages
(cd desk/frames && seq -f 'f%06g.png' 1 2 40001 | xargs touch)

# 5,000 different projects use one missing picture.
seq 5000 | while read -r n; do echo "$n ![](logo.png)" > "desk/pages/p$n.md"; done

# One line of 40 MB holds 50,000 references, with an embedded picture in their middle.
{
  seq -f '<image href="gone/a%g.png"/>' 25000
  printf '<image href="data:image/png;base64,'
  head -c 30000000 /dev/zero | base64
  printf '"/>'
  seq -f '<image href="gone/b%g.png"/>' 25000
} | tr -d '\n' > desk/huge.svg

# A folder is deeper than a path can be long, and a link leads into a thousand missing ones.
name=$(printf 'n%.0s' $(seq 200))
mkdir "$name"
echo '![](deep.png)' > "$name/deep.md"
for _ in $(seq 30); do mkdir outer; mv "$name" outer; mv outer "$name"; done
mv "$name" desk
ln -s "$(printf 'd/%.0s' $(seq 1000))x.png" desk/long

"$PROGRAM" desk --html page.html > out
tail -n 1 out | grep -x '50,003 lost, 20,000 guesses.'
grep -qF 'logo.png  [lost, 5,000 traces]' out
