# The scripts beside this file read it in. It gives them a folder that's removed when they end.
set -e
work=$(mktemp -d)
trap 'rm -rf "$work"' EXIT
