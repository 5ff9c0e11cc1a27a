# fairdraw
Turns random bits that you supply into bounded integers, shuffles, derangements and subsets, with
every outcome exactly equally likely.
