# Each script here begins by reading this file. It sets PROGRAM from the script's argument, and moves
# to an empty folder, which is removed at the end.
set -eu

PROGRAM=$(realpath "$1")
export PROGRAM
folder=$(mktemp -d)
trap 'rm -rf "$folder"' EXIT
cd "$folder"
