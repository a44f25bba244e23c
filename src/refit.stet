// Moves what an unnamed second, cello or bass plays onto a named player's pan.
import ./backing { Shape }
import ./band { Player }
import ./chord { Chord }
import ./note { Grip, is_third_to_sixth }
import ./pitch { Pitch }

// The player's pan has this note of the chord. A slash note outside the chord is only for basses.
spec fn may_play(player: Player, struck: Pitch, chord: Chord) -> Bool {
  player.pan.has(struck)
    and (chord.tones.has(struck % 12) or player.role == :bass and struck % 12 == chord.bass)
}

// It's nearer to the written note than the other is, or as near and no higher.
spec fn is_nearer(chosen: Pitch, other: Pitch, written: Pitch) -> Bool {
  (chosen - written).abs() < (other - written).abs()
    or (chosen - written).abs() == (other - written).abs() and chosen <= other
}

// It's the nearest octave of the written note, which may be that note itself. If the pan has none,
// it's the nearest note of the chord.
spec fn stands_in(chosen: Pitch, written: Pitch, chord: Chord, player: Player) -> Bool {
  may_play(player, chosen, chord) and every other in player.pan {
    if may_play(player, other, chord) {
      if chosen % 12 == written % 12 {
        other % 12 != written % 12 or is_nearer(chosen, other, written)
      } else {
        other % 12 != written % 12 and is_nearer(chosen, other, written)
      }
    }
  }
}

// The grip has both stand-ins if they're from a third to a sixth apart, and else just the lower.
spec fn is_moved(grip: Grip, written: Grip, chord: Chord, player: Player) -> Bool {
  any one in player.pan {
    any other in player.pan {
      stands_in(one, written.low, chord, player)
        and stands_in(other, written.high, chord, player)
        and grip.low == min(one, other)
        and grip.high == if 3 <= (one - other).abs() <= 9 { max(one, other) } else { grip.low }
    }
  }
}

spec fn is_lowest(grip: Grip, chord: Chord, player: Player) -> Bool {
  grip.high == grip.low and may_play(player, grip.low, chord) and every other in player.pan {
    if may_play(player, other, chord) { grip.low <= other }
  }
}

pub spec fn is_refitted(own: Shape?, written: Shape?, chord: Chord, player: Player) -> Bool {
  held = own else return every each in player.pan { not may_play(player, each, chord) }
  match written {
    some(given) => is_moved(held.root, given.root, chord, player)
      and is_moved(held.third, given.third, chord, player)
      and is_moved(held.fifth, given.fifth, chord, player)
    none =>
      is_lowest(held.root, chord, player) and held.third == held.root and held.fifth == held.root
  }
}

// `written` is the unnamed player's shape for the chord, or none if they sit it out.
pub fn shape(written: Shape?, chord: Chord, player: Player) -> Shape? {
  claim is_refitted(result, written, chord, player)
  claim backing.shape_suits(result, player.pan, chord)

  lowest = try choices(chord, player).min()
  given = written else return Shape.strummed(Grip.single(lowest))
  Shape {
    root: moved(given.root, chord, player),
    third: moved(given.third, chord, player),
    fifth: moved(given.fifth, chord, player),
  }
}

fn choices(chord: Chord, player: Player) -> List<Pitch> {
  claim every each: Pitch { result.has(each) == may_play(player, each, chord) }

  player.pan.filter(each => if player.role == :bass {
    chord.has(each)
  } else {
    chord.tones.has(each % 12)
  })
}

// The two notes may change places, or end up as one.
fn moved(written: Grip, chord: Chord, player: Player) -> Grip {
  claim is_moved(result, written, chord, player)

  one = stand_in(written.low, chord, player)
  other = stand_in(written.high, chord, player)
  (low, high) = (min(one, other), max(one, other))
  if is_third_to_sixth(low, high) { Grip { low, high } } else { Grip.single(low) }
}

fn stand_in(written: Pitch, chord: Chord, player: Player) -> Pitch {
  claim stands_in(result, written, chord, player)

  choices(chord, player).min_by(each => (each % 12 != written % 12, (each - written).abs(), each))
    else panic("the pan has a note of the chord")
}
