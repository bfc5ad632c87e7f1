// Reading a plan that has come from outside.
import json
import ./plan { Plan }

pub fn parse(text: Str) -> Plan? { json.try_decode<Plan>(text) }
