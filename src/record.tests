import ./samples { crossroads, sample_record, slab_of }

test "a record reads back, but only as its own slab's" {
  kept = sample_record(7, 15, has_star: true)
  expect decode(kept.encode(), 7) == :intact(kept)
  expect decode(kept.encode(), 8) is :damaged
}

test "a record that's cut short, added to or changed in any bit is damaged" {
  whole = sample_record(7, 15, has_star: true).encode()
  expect decode(whole + [0], 7) is :damaged
  for at in 0..whole.size {
    expect decode(whole[..at], 7) is :damaged
    for bit in 0..8 {
      var changed = copy whole
      changed[at] ^= u8(1) << bit
      expect decode(changed, 7) is :damaged
    }
  }
}

test "wrong links and a wrong order fit a slab" {
  var kept = sample_record(7, 15, has_star: true)
  kept.trails.swap(0, 2)
  kept.trails[0].prints.reverse()
  kept.trails[1].prints.push(kept.trails[2].prints.remove(0))
  expect kept.tracing_on(slab_of(crossroads()))?.trails == kept.trails
}

type Misfit =
  | in_two_trails
  | twice_in_one
  | strange_print
  | strange_animal
  | animal_twice
  | animal_missing
  | extra_trail
  | other_count

test "a record that no play could lead to doesn't fit" {
  var kept = sample_record(7, 15, has_star: true)
  first = kept.trails[0].prints[0]
  match each(Misfit.all) {
    :in_two_trails => kept.trails[2].prints.push(first)
    :twice_in_one => kept.trails[0].prints.push(first)
    :strange_print => kept.trails[0].prints[0].foot = first.foot.other()
    :strange_animal => kept.trails[0].animal.print_count += 1
    :animal_twice => kept.trails[0].animal = kept.trails[1].animal
    :animal_missing => kept.trails.truncate(2)
    :extra_trail => kept.trails.push(Trail { animal: kept.trails[0].animal })
    :other_count => kept.print_count += 1
  }

  expect kept.tracing_on(slab_of(crossroads())) is none
}
