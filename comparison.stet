// Makes the report, by giving each field to the rules that judge it.
import ./lemmas/whole_messages
import ./message { Entry, Field, values_of }
import ./report { Line, Report }
import ./rules {
  is_about_vessel, judges_vessel_fields, keeps_every_value, reports_every_swap, vessel_part,
}
import ./station { Records }
import ./station_rules { judges_call_sign, judges_name }
import ./verbatim

pub fn compare(original: [Entry], relay: [Entry], records: Records) -> Report {
  claim judges_vessel_fields(result, original, relay)
  claim reports_every_swap(result, original, relay) by {
    whole_messages.swaps_are_reorderings(original, relay)
  }

  claim keeps_every_value(result, original, relay)
  claim (every field: Field {
    if is_about_vessel(field) { result.faults(field).is_empty() }
  }) == (vessel_part(relay) == vessel_part(original))

  claim judges_name(result.faults(:station_name), original, relay, records.vessels, records.listed)
  claim judges_call_sign(
    result.faults(:station_call_sign),
    original,
    relay,
    records.vessels,
    records.listed,
    records.unlisted_spellings,
  )

  proof whole_messages.comparisons_agree(original, relay)
  Report.new(Field.all.map(field => Line {
    field,
    original: values_of(original, field),
    relayed: values_of(relay, field),
    faults: match field {
      :station_name => station.name_faults(original, relay, records)
      :station_call_sign => station.call_sign_faults(original, relay, records)
      else => verbatim.faults(original, relay, field)
    },
  }))
}
