#!/bin/sh
# Tries the built program, $PROGRAM. It runs in an empty folder.
set -eu

"$PROGRAM" | grep -q 'Gestern hat die Tante die Gans beleidigt.'
