// The counting behind the claims about a beat that most of the band keeps.
part of beat

// More than half of the strikes make more than a quarter of the pairs.
proof fn most_pairs(keeping: Int, all: Int) {
  require 2 * keeping > all >= 2
  claim 8 * (keeping * (keeping - 1) / 2) > all * (all - 1)
}
