// The rules for what the vessel said, which a relay has to repeat exactly.
import ./message { Entry, Field, values_of }
import ./report { Fault }

pub fn faults(original: [Entry], relay: [Entry], field: Field) -> List<Fault> {
  wording_faults(values_of(original, field), values_of(relay, field))
}

fn wording_faults(said: [Text], relayed: [Text]) -> List<Fault> {
  if said == relayed { return [] }
  if relayed.is_empty() { [:dropped] } else if said.is_empty() { [:added] } else { [:altered] }
}
