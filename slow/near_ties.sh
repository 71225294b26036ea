#!/bin/sh
# Times the slowest known split in each kind of build. Run it from the package's folder. It's kept
# out of test/million.sh, which can take nearly a minute without it.
exec test/million.sh slow/near_ties.stet
