// What each player has been given to play.
import ./band { Player, Role }
import ./note { Note }
import ./pitch { Pitch }
import ./roll { Stroke }
import ./tune { Span }

pub data Part {
  player: Player,
  notes: List<Note>,           // what's printed
  strokes: List<Stroke>,       // what's recorded
  dropped: Int = 0,            // how many notes were thinned out, and not struck late
  missed: List<Span> = [],     // the chords that the player has notes for, but no time to strike
  sat_out: List<Text> = [],    // the chords for which the pan has nothing to play
  rootless: List<Text> = [],   // the chords that a bass starts on a stand-in for the root
  left_out: List<Pitch> = [],  // the melody's notes that a named lead's pan lacks
}

// The named players' parts are in the same order as the song's named players.
pub data Arrangement { lead: Part, second: Part, cello: Part, bass: Part, named: List<Part> }

pub fn Arrangement.part(self, role: Role) -> read Part {
  match role {
    :lead => @lead
    :second => @second
    :cello => @cello
    :bass => @bass
  }
}

// The whole band: the unnamed players in their roles' order, and then the named ones. Any other
// list of the parts is made from this one. A user can tell its order, since it decides who's named
// when two players have the same limit, and the order in which a recording's sounds are added up.
pub fn Arrangement.everyone(self) -> List<Part> {
  claim result.size == Role.all.size + @named.size
  claim every role: Role { result[unnamed_position(role)] == @part(role) }
  claim every at, part in @named { result[Role.all.size + at] == part }

  Role.all.map(role => copy @part(role)) + @named
}

// Where `everyone` has this role's unnamed player.
pub fn unnamed_position(role: Role) -> Int { Int(role) }

// Each role's named players follow its unnamed one.
pub fn Arrangement.in_printed_order(self) -> List<Part> {
  claim every part: Part {
    result.has(part) == (@named.has(part) or any role: Role { part == @part(role) })
  }

  var parts = @everyone()
  parts.sort_by_int(part => Int(part.player.role))
  parts
}

pub fn Arrangement.all_but_unnamed_lead(self) -> List<Part> {
  var parts = @everyone()
  _ = parts.remove(unnamed_position(:lead))
  parts
}
