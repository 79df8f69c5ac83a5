# doubt

Remembers microscope checks and imaging sessions, narrows a failed check down to the parts that
could explain it, and lists the pictures affected. SPEC.md has the brief.
