title Oil manifold
material Aluminum 6061-T6
author A. Inventor
date 2027-01-06
number OM-001

# A base plate with a tower on it. Their front faces merge.
add 100 60 12 at 0 0 0
add 56 44 36 at 22 0 12

# A pocket in the top, and a relief underneath.
cut 22 24 12 at 50 10 36
cut 30 60 3 at 35 0 0

# Counterbored mounting holes
drill 7 from top at 11 10 through
drill 7 from top at 11 50 through
drill 7 from top at 89 10 through
drill 7 from top at 89 50 through
drill 12 from top at 11 10 depth 4
drill 12 from top at 11 50 depth 4
drill 12 from top at 89 10 depth 4
drill 12 from top at 89 50 depth 4

# The oil gallery and its ports
drill 12 from left at 22 24 depth 48
drill 10 from top at 35 22 depth 24
drill 6 from top at 61 22 depth 12
drill 6 from front at 48 24 depth 22
