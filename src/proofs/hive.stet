// The lemmas behind hive.stet's claims.
part of hive

proof fn stores_by_label(hive: Hive, first: Int, last: Int, are_bees_out: Bool) {
  require 0 <= first <= last < hive.scale.readings.size

  spec readings = hive.scale.readings
  spec flown = ledger.grams_labeled(:departure, readings, hive.causes, first, last)
    + ledger.grams_labeled(:arrival, readings, hive.causes, first, last)
  claim hive.grams_stored(first, last, are_bees_out)
    == ledger.grams_labeled(:drying, readings, hive.causes, first, last)
      + ledger.grams_labeled(:resting, readings, hive.causes, first, last)
      + if are_bees_out { 0 } else { flown }
}

proof fn stores_have_no_box(hive: Hive, first: Int, last: Int, are_bees_out: Bool) {
  claim hive.losses_without_boxes(first, last)
    <= hive.grams_stored(first, last, are_bees_out)
    <= hive.gains_without_boxes(first, last)
}
