# Care Shift Door Check

A UDP server that tells a home keypad whether to admit a personal assistant. SPEC.md is the brief.
