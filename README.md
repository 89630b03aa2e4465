# mayday
Checks a relayed distress message against the original.
