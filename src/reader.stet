// Reads a Go package with go/parser and go/types. reader.go answers the port, by calling goflow/.
import ./flow { Flow, Place }

pub data Source { name: Text, content: List<u8> }

// `excluded` names constants that have the field's type but aren't modes.
pub data Query { field: Text, tags: List<Text> = [], excluded: List<Text> = [] }

// One value that the field may hold. The first name is the one to show, and the last is its
// literal.
pub data Constant {
  names: List<Text>,
  is_tentative: Bool = false,  // it's only a mode if some run stores it by name
} where names.size > 0

pub data Description {
  constants: List<Constant>,  // in rising order of value
  flows: List<Flow>,
  other_flows: List<Flow>,         // of other controllers, which make no rows but may store a mode
  escapes: List<Place>,            // where the field can be written in ways that aren't followed
  unattributed: List<Place>,       // the assignments that may be to another controller
  changeable_tables: List<Place>,  // the lookup tables that meet the mode, and aren't fixed
  unchecked_imports: List<Place>,  // of reflect and unsafe
  skipped: List<Text>,             // the files that build constraints leave out
}

pub data Refused { message: Text }

pub port Reader {
  describe(sources: [Source], query: Query) readonly -> Description fails Refused

  // Fails if the file's package may also have one of the files beside it.
  check_alone(file: Source, beside: [Source], tags: [Text]) readonly fails Refused
}
