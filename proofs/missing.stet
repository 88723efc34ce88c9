// Why a detector that's given none for the readings that are set aside keeps in step with one that
// is given them all.
part of proved

// Nothing so far rules out that the blanked positions are the ones that will be set aside. Readings
// that are held together share their fate.
spec fn may_be_blanked(blanked: [Int], listed: [Int], wild: Detector) -> Bool {
  held = wild.held()
  every p in 0..wild.position { held.has(p) or blanked.has(p) == listed.has(p) }
    and every p in held { blanked.has(p) == blanked.has(held[0]) }
}

spec fn lists_before_held(listed: [Int], wild: Detector) -> Bool {
  every p in listed { p < wild.position and not wild.held().has(p) }
    and every p in wild.held() { 0 <= p < wild.position }
}

// The two are alike, except that the first never saw a burst that's blanked.
spec fn shadows(missing: Detector, wild: Detector, blanked: [Int]) -> Bool {
  if wild.held().first() is some(first) and blanked.has(first) {
    missing.watches_like(wild) and missing.held_side() is none
  } else {
    missing.is_like(wild)
  }
}

// A burst makes no difference to a reading that ends it.
fn add_to_both(edit wild: Detector, edit missing: Detector, reading: F64?) -> (Alarm?, Alarm?) {
  proved require is_usable(reading)
  proved require identical(wild.settings, missing.settings), wild.position == missing.position

  spec ends_burst = reading is not none and not (old wild).lengthens_burst(reading)
  spec differ_by_burst = (old missing).watches_like(old wild) and (old missing).held_side() is none
  claim succeeds
  claim if succeeds and ((old missing).is_like(old wild) or (ends_burst and differ_by_burst)) {
    identical(result.0, result.1) and missing.is_like(wild)
  } by {
    // Without this, the proof is near the prover's limit.
    cases (old missing).is_like(old wild)
  }

  (wild.add(reading), missing.add(reading))
}
