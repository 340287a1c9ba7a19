#!/bin/sh
# Runs the built program, $PROGRAM, on real files. It starts in an empty folder.
set -eu
. "$(dirname "$0")/common.sh"

mkdir logs elsewhere
echo 'first line' > logs/build.log
follow --rate 2000 --from-start logs/build.log logs/server.log
hear 'build: first line'

echo 'truncated and longer than before' > logs/build.log
hear 'truncated and longer than before'

exec 3>> logs/build.log
mv logs/build.log logs/build.log.1
echo 'in the new file' > logs/build.log
hear 'in the new file'
echo 'written late' >&3
hear 'written late'

# An editor replaces the file with a copy that has one more line.
sed -i '$a added by sed' logs/build.log
hear '1 repeated. added by sed'
expect_equal "$(grep -c 'in the new file' spoken)" 1

# A log that appears later, as a link that's then pointed at another file.
echo 'monday' > elsewhere/1
echo 'tuesday' > elsewhere/2
ln -s ../elsewhere/1 logs/server.log
hear 'monday'
ln -sf ../elsewhere/2 logs/server.log
hear 'tuesday'
