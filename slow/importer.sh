#!/bin/sh
# Runs test/importer.sh, and also proves all of the package's claims from the program that added it.
exec "$(dirname "$0")/../test/importer.sh" --all-claims
