import ./helpers { flat }

expect names.size == balconies.size and Set.of(names).size == names.size
expect name_at(flat("3C")) == "Mme Roux"

test "every manner has at least three residents, and none of them are neighbors" {
  for manner in Manner.all { expect balconies.count(it => manner_at(it) == manner) >= 3 }
  for balcony in balconies {
    expect balcony.neighbors().all(it => manner_at(it) != manner_at(balcony))
  }
}
