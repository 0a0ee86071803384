#!/bin/sh
# Publishes the package to a scratch folder, and fails unless importers are spared proving it again.
set -e
. test/caller.sh

# Publishing writes package.proved beside the source, so it's done from a copy.
mkdir "$scratch/peak_limiter"
cp -R ./*.stet ./*.tests package.counts demo proofs "$scratch/peak_limiter"
cd "$scratch/peak_limiter"
stet publish ../published 1.0.0 > ../report 2>&1 || { cat ../report; exit 1; }
cat ../report

if grep -q -e 'malformed' -e 'will have to prove' ../report; then exit 1; fi
grep -q 'Programs that trust peak_limiter will assume its claims\.$' ../report

# A program that trusts what was published takes its claims as proved.
package=$(ls "$scratch"/published/*.tar)
new_program trusting << 'END'
must not panic

import audio/peak_limiter { DeliveryLimiter, Limiter }

pub fn limit_twice(edit first: Limiter, edit second: DeliveryLimiter, edit block: [i32]) {
  claim every sample in block { -second.settings.ceiling <= sample <= second.settings.ceiling }

  first.process(edit block)
  second.process(edit block)
}

fn main() {}
END
sed 's|^package audio/peak_limiter .*|& trusted|' package.stet > ../package.stet
mv ../package.stet package.stet
stet prove -v > ../report 2>&1 || { cat ../report; exit 1; }
cat ../report
grep -q '^Assumed .*the claims of audio/peak_limiter' ../report
