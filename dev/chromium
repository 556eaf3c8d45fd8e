#!/bin/sh
# Chromium for test/play.sh, with its network service inside the main process.
#
# Stet's screenshot script kills the main process, and at once removes the profile's folder. A network
# service in a process of its own outlives the kill, and saves "Network Persistent State" there as it
# ends. The removal then sometimes fails with ENOTEMPTY, although the page passed.
exec chromium --enable-features=NetworkServiceInProcess2 "$@"
