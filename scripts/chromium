#!/bin/sh
# Chromium for test/play.sh, with its network service inside its main process.
#
# When the picture is taken, the main process is killed and the profile's folder is removed at once.
# A network service in a process of its own outlives the kill, and saves its state into that folder,
# so the removal often fails with ENOTEMPTY, although the page was fine.
exec "${REAL_CHROMIUM:?test/play.sh sets this}" --enable-features=NetworkServiceInProcess2 "$@"
