#!/bin/sh
# Cuts one tooth, and then everything, out of a gear with 1.3 million elements (190 MB).
set -eu

"$PROGRAM" sample -o gear.gsr --detail 10
"$PROGRAM" extract gear.gsr -o tooth.gsm --case 1=1.5 --case 2=1 --angle -7.5:7.5 --radius 43:60 > tooth.txt
"$PROGRAM" extract gear.gsr -o all.gsm --case 1=1.5 --case 2=1 > all.txt

# The tooth is 30 by 20 by 30 bricks.
grep -qxF 'Region: 18,000 elements, 20,181 points, 4,200 outer faces (600 cut)' tooth.txt
grep -q '^Region: 1,296,000 elements, .* (0 cut)$' all.txt
test "$("$PROGRAM" show all.gsm elements | wc -l)" = 1296001

# Where the cut is made changes no value, so each of the tooth's points is in the whole model too.
"$PROGRAM" show tooth.gsm points | cut -d, -f2- > tooth.csv
test "$("$PROGRAM" show all.gsm points | cut -d, -f2- | grep -cxFf tooth.csv)" = 20182

# However fine the mesh, each side of the root is listed once.
"$PROGRAM" peaks all.gsm --top 2 | awk 'NR > 3 { print $6, $7, $8 }' > root.txt
printf '42.9079 -2.81233 20\n42.9079 2.81233 20\n' | cmp - root.txt

# With no limit on the drop, each part and material is one zone.
"$PROGRAM" peaks all.gsm --by shear --drop 100 > groups.txt
grep -qx 'Peaks: 3' groups.txt
test "$(awk 'NR > 3 { sum += $9 } END { print sum }' groups.txt)" = \
  "$("$PROGRAM" show all.gsm points | tail -n +2 | wc -l)"
