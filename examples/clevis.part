title Pivot clevis
material Mild steel
number PC-002

# A foot, and a fork on top of it
add 70 30 8 at 0 0 0
add 30 30 32 at 40 0 8
cut 30 14 24 at 40 8 16

# The pivot pin, and an offset oil hole into one of its bearings
drill 10 from front at 55 28 through
drill 4 from top at 58 4 depth 12

# A slot with round ends
cut 14 8 8 at 12 11 0
drill 8 from top at 12 15 through
drill 8 from top at 26 15 through

# A groove, which is half of a hole
drill 6 from front at 55 0 through
