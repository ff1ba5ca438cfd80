# Answers that must be the same in every release. If one changes, so does the place of users' data.
# tests/pinned.tests checks the package against them, and test/reference.py works them out again.
#
#   levels NAMES         Starts a new tree.
#   devices A/B/NAME:W   Adds devices, each with its path and an optional weight.
#   grid FAN-OUTS        Adds a full tree of devices d0, d1 and so on, weighing 1 to 5 in turn.
#   down NAMES           Marks devices as down.
#   rule COPIES PARTS    Sets the rule. rack>=2 is an "at least", and rack<=2 an "at most".
#   key TEXT*N => NAMES  Gives the devices for a key, whose text may be repeated.
#   keys N => HASH       Gives a hash of the devices for N keys, of up to 302 bytes that aren't text.

# A hash of the logarithms that the scores are made from. An error in their last bit would move too
# few keys to show below. race.tests checks this line.
logarithms 20000 => d074804caab50279

levels region rack
grid 3 4 5
rule 1
keys 900 => eea1d403672b250f
rule 3 region>=2
key => d19 d24 d9
key photos/42.jpg => d23 d14 d39
key 0123456789abcdef*2 => d2 d27 d18
key videos/2027/a-long-name/*40 => d22 d3 d9
key é*5000 => d18 d55 d40
keys 600 => 0f1cd8ad774bb284
rule 4 rack<=1
key photos/42.jpg => d23 d39 d30 d14
keys 300 => a13e955292e2a91e
rule 5 region<=2 rack>=4
key photos/42.jpg => d23 d39 d14 d49 d17
keys 300 => 05494b460d842df1
rule 6 rack>=3 region>=2 region<=4 rack>=5 region<=3 rack<=2
key photos/42.jpg => d23 d14 d39 d30 d49 d17
keys 300 => ed545cba4533eb93
rule 60
key photos/42.jpg => d23 d39 d30 d14 d49 d17 d13 d44 d24 d6 d48 d19 d52 d15 d38 d41 d56 d46 d33 d29 d0 d40 d54 d9 d22 d8 d28 d59 d58 d4 d18 d3 d37 d21 d42 d43 d32 d20 d36 d31 d1 d35 d12 d47 d2 d57 d27 d34 d7 d53 d26 d11 d45 d10 d51 d5 d55 d25 d50 d16

# Single devices go down, and then a whole rack, and then a whole region.
rule 3 region>=2 rack<=1
key photos/42.jpg => d23 d14 d39
down d7 d23 d24 d39 d44 d59
key photos/42.jpg => d30 d14 d49
keys 300 => e7be873ecf6219a0
down d20 d21 d22
keys 300 => 546515459458beae
down d0 d1 d2 d3 d4 d5 d6 d8 d9 d10 d11 d12 d13 d14 d15 d16 d17 d18 d19
key photos/42.jpg => d30 d49 d52
keys 300 => 2c35de6d998b58fb

# These rules can no longer be met.
rule 5 region<=2
key photos/42.jpg => d30 d49 d48 d38
keys 300 => cd7d69b4912d4031
rule 4 region>=3 rack>=4
key photos/42.jpg => d30 d49 d52 d38
keys 300 => 32dee2088fe46a85

levels
grid 40
rule 3
key photos/42.jpg => d24 d37 d14
keys 300 => 21de662205304bbb

levels rack
grid 7 3
down d4
rule 4 rack>=2 rack<=3
key photos/42.jpg => d13 d19 d3 d11
keys 300 => a2009606d728893c

levels region zone room rack host
grid 2 2 3 2 2 2
down d0 d1 d50
rule 7 region>=2 zone<=2 room>=5 rack>=6 host<=1
key photos/42.jpg => d52 d28 d56 d79 d13 d32 d18
keys 300 => e502a17bbb41948d

levels region rack
grid 4 16 16
rule 12 region>=4 rack<=1
keys 100 => 683212d7ec1d05c2

# A lopsided tree, declared out of order, with long names, foreign names and the heaviest weights.
levels region rack
devices 東京/ラック/tokyo:4294967295 eu/r1/disk:3000000000 EU/r1/Disk:1000000000 eu/r10/tiny
devices eu/r1/ünï:4294967295 eu//unracked:2000000000 eu/r10/small:7
devices a-region-whose-name-has-more-than-32-bytes/r1/a-device-whose-name-is-as-long-as-that:900000000
rule 8
key photos/42.jpg => disk ünï tokyo unracked Disk a-device-whose-name-is-as-long-as-that small tiny
keys 300 => 2daa5488f417fc7e
rule 4 region>=3 rack<=1
keys 300 => a864ae147cf390a6

# For this key, t48681 and t56694 have the very same score, and so do t65455 and t100118. The other
# pairs' logarithms differ by one in their last bit.
levels
devices t56694 t48681 t65455 t100118 t63542 t114455 t83864 t7183
rule 8
key tie => t83864 t7183 t100118 t65455 t63542 t114455 t48681 t56694
