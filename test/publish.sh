#!/bin/sh
# Publishes the package to a scratch folder, and fails unless importers are spared proving it again.
set -e
. test/caller.sh

# Publishing writes package.proved beside the source, so it's done from a copy.
mkdir "$scratch/peak_limiter"
cp -R ./*.stet ./*.tests package.counts demo proofs "$scratch/peak_limiter"
cd "$scratch/peak_limiter"
stet publish ../published 1.0.0 > ../report 2>&1 || { cat ../report; exit 1; }
cat ../report

if grep -q -e 'malformed' -e 'will have to prove' ../report; then exit 1; fi
