// What each player has been given to play.
import ./band { Player, Role }
import ./note { Note }
import ./pitch { Pitch }
import ./roll { Stroke }
import ./tune { Span }

pub data Part {
  player: Player,
  notes: List<Note>,           // what's printed
  strokes: List<Stroke>,       // what's recorded
  dropped: Int = 0,            // how many notes were thinned out, and not struck late
  missed: List<Span> = [],     // the chords that the player has notes for, but no time to strike
  sat_out: List<Text> = [],    // the chords for which the pan has nothing to play
  rootless: List<Text> = [],   // the chords that a bass starts on a stand-in for the root
  left_out: List<Pitch> = [],  // the melody's notes that a named lead's pan lacks
}

// The named players' parts are in the same order as the song's named players.
pub data Arrangement { lead: Part, second: Part, cello: Part, bass: Part, named: List<Part> }

pub fn Arrangement.part(self, role: Role) -> read Part {
  match role {
    :lead => @lead
    :second => @second
    :cello => @cello
    :bass => @bass
  }
}

// Every part, in the order in which they're printed.
pub fn Arrangement.everyone(self) -> List<Part> {
  claim every part: Part {
    result.has(part) == (@named.has(part) or any role: Role { part == @part(role) })
  }

  Role.all.flat_map(role => [@part(role)] + @named.filter(part => part.player.role == role))
}
