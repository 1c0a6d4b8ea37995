#!/bin/sh
# Adds the package to a new program, as a user would. The package's own proof only sees the cameras
# that are written here, and this shows that its guards are proved for any other camera too.
set -eu

package=$PWD
program=$(mktemp -d)
trap 'rm -rf "$program"' EXIT
cd "$program"

stet new . tool empty >/dev/null
stet add "$package" cinema/seats >added.txt 2>&1 || { cat added.txt; exit 1; }
cat added.txt

# The one that's left is on a Score's count of frames, which has room for 2^56 of them.
grep -q 'has 1 unproved guard that could panic\.' added.txt

# A caller's own claims may still use the first names of the terms that were renamed.
cat >claims.stet <<'END'
import cinema/seats { Row }

pub fn wait(edit row: Row) {
  claim (old row).is_hurried(0) or not row.is_hurried(0)
  claim if (old row).is_at_full_strength(0) and (old row).can_stall_for(1) {
    row.is_at_full_strength(0)
  }

  row.rest()
}
END
stet check claims.stet

# The README's example is its only block of Stet, and what that prints is its only block of text.
block() { sed -n "/^\`\`\`$1\$/,/^\`\`\`\$/p" "$package/README.md" | grep -v '^```'; }
block stet >example.stet
block text >expected.txt
stet build example.stet -o example
./example >printed.txt
diff expected.txt printed.txt
