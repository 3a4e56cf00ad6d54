import ./describe { Minutes, ids_after, just_after }
import ./trials { Trial }
import ./troubles { HiveTrouble, medium_yard }

test "the table names exactly the hives that each scale has wrong" (
  seed: u64,
  story: List<(HiveTrouble, Minutes)>,
) {
  Trial { model, yard } = just_after(story, seed, silence: 60)
  var rows = List<Text>()
  write(yard, line => rows.push(line))
  ids = List<Id>.filled_by(medium_yard, index => index + 1)
  for id in ids {
    running = yard.stand(id).scale else continue
    counted = running.counted()
    real = model.counted_by(id)
    expect ids_after("misses ", rows[id]) == ids.filter(n => real.has(n) and not counted.has(n))
    expect ids_after("counts ", rows[id]) == ids.filter(n => counted.has(n) and not real.has(n))
    expect ids_after("weight for ", rows[id])
      == ids.filter(n => counted.has(n) and real.has(n) and counted[n] != real[n])
    expect rows[id].ends_with("right") == (counted == real)
    expect rows[id].contains("signed out, ") == model.is_signed_out(id)
  }
}
