// A project's own rules, as its JSON file gives them.
import json { Json }
import ./acceptance { Acceptance }
import ./flaw { Pipe }
import ./interaction { Spacings }
import ./repair { Repair }

pub data Project { pipe: Pipe, spacing: Spacings, acceptance: Acceptance, repair: Repair }
  where repair.min_wall < pipe.wall, `"repair.min_wall" must be less than "pipe.wall"`

Project is Json

// Strict, since a misspelled rule that was skipped could pass a bad weld.
pub fn read(text: [u8]) -> Project { json.decode_strict<Project>(text) }
