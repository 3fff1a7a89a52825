#!/bin/sh
# Releases test/release.sh's programs with a claim of their own, which has the package's claims
# proved again for each one's types and methods. Run it from the package's top.
exec sh test/release.sh --with-claim
