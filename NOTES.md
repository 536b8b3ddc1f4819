# Notes

## Open questions
SPEC.md is a brief, so these were decided here. Each leans toward doubt over a wrong name.

- **How close is a close rival?** Within a fixed margin of the best score. A user can widen the
  margin, but can't narrow it.
- **Whose date is it?** Every clear date on a stone is held against the entry, even if it's a
  spouse's or the day when the stone was put up. So a family stone has to be transcribed as one
  inscription for each person, or it's never a confident match.
- **Which languages?** Wordings are English, and letters are Latin. A name in another script is
  refused, and not silently dropped.

## Rules that must always hold
1. The fast alignment gives every entry exactly the score that a plain one would.
2. I can always tell a restored letter from one that was read, and nothing that was clearly read is
   changed or left out.
3. If a clearly read date contradicts an entry, I'm never told that it's a confident match.
4. If the best candidate has close rivals, I see all of them, and none is called confident.
5. A transcription or a register row that can't be understood is refused, with its line. It's never
   guessed at or skipped.
