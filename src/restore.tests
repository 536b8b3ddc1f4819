import ./profile { Profile }
import ./samples
import ./wordings { Wordings }

fn restored(transcription: Str, row: Str = "John,Smith,,1843-03-27,67") -> Text {
  marks = samples.marks(transcription)
  alignment = align.trace_best(Profile.of(marks), Wordings.of(samples.entry(row)))
  restored_text(marks, alignment).utf8_lossy()
}

expect restored("JOHN SMITH") == "JOHN SMITH"
expect restored("IN MEM[3] OF JO[2]\n?MITH") == "IN MEM[ory] OF JO[hn] [s]MITH"
expect restored("JO[5]TH D[3] 27 [5] 18?3") == "JO[hn smi]TH D[ied] 27 [march] 18[4]3"

expect restored("J[...]TH AGED 6?") == "J[ohn smi]TH AGED 6[7]"
expect restored("[...]MITH 27.?.1843") == "[john s]MITH 27 [3] 1843"

expect restored("J(O/C)HN SM(A/E)TH (R/P)IP") == "J[o]HN SM[a/e=i]TH [r/p]IP"
expect restored("JOHN SMYTH 1848") == "JOHN SMY[=i]TH 1848[=3]"
expect restored("JOHN SMITH MDCC[3]III") == "JOHN SMITH MDCC[cxl]III"
expect restored("JOHN SMTH") == "JOHN SM[+i]TH"
expect restored("OHN SMITH") == "[+j]OHN SMITH"
expect restored("JOHN SMITH [30]") == "JOHN SMITH [...]"
expect restored("", "A,O,,1843,") == "[+o]"
