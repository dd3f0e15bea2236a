# spread

Carries a reviewer's correction to the other occurrences of a sentence in bilingual files.
