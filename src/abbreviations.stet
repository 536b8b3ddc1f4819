// The short forms that masons used. Each text here is a list of words.

// Each month's full name comes first.
pub const month_spellings: [Str; 12] = [
  "JANUARY JAN JANY",
  "FEBRUARY FEB FEBY",
  "MARCH MAR",
  "APRIL APR APL",
  "MAY",
  "JUNE JUN",
  "JULY JUL",
  "AUGUST AUG AUGT",
  "SEPTEMBER SEP SEPT SEPR",
  "OCTOBER OCT OCTR",
  "NOVEMBER NOV NOVR",
  "DECEMBER DEC DECR",
]

pub table of_given_name(name: Str) -> Str {
  "ABIGAIL"     => "ABIG"
  "ABRAHAM"     => "ABM ABRM"
  "ALEXANDER"   => "ALEX ALEXR"
  "ALFRED"      => "ALFD"
  "ANDREW"      => "ANDW"
  "ANN"         => "ANNE"
  "ANNE"        => "ANN"
  "ANTHONY"     => "ANTY"
  "ARCHIBALD"   => "ARCHD"
  "ARTHUR"      => "ARTHR"
  "BARTHOLOMEW" => "BARTW"
  "BENJAMIN"    => "BENJ BENJN"
  "CATHERINE"   => "CATH CATHE"
  "CHARLES"     => "CHAS"
  "CHRISTOPHER" => "CHRISR XTOPHER"
  "DANIEL"      => "DANL"
  "DOROTHY"     => "DORY"
  "EBENEZER"    => "EBENR"
  "EDMUND"      => "EDMD"
  "EDWARD"      => "EDW EDWD"
  "ELIZABETH"   => "ELIZ ELIZTH ELIZA"
  "FRANCIS"     => "FRAS"
  "FREDERICK"   => "FRED FREDK"
  "GEORGE"      => "GEO"
  "HANNAH"      => "HANH"
  "HENRY"       => "HY HENY"
  "JAMES"       => "JAS"
  "JEREMIAH"    => "JERH"
  "JOHN"        => "JNO"
  "JONATHAN"    => "JONA JONN"
  "JOSEPH"      => "JOS JOSH"
  "KATHERINE"   => "KATH"
  "MARGARET"    => "MARG MARGT"
  "MATTHEW"     => "MATT MATTW"
  "MICHAEL"     => "MICHL"
  "NATHANIEL"   => "NATH NATHL"
  "NICHOLAS"    => "NICH NICHS"
  "PATRICK"     => "PATK"
  "REBECCA"     => "REBA"
  "RICHARD"     => "RICH RICHD"
  "ROBERT"      => "ROBT"
  "SAMUEL"      => "SAML"
  "SARAH"       => "SARA"
  "STEPHEN"     => "STEPN"
  "SUSANNAH"    => "SUSAN SUSANNA"
  "THOMAS"      => "THO THOS"
  "TIMOTHY"     => "TIMY"
  "WILLIAM"     => "WM WILLM"
  else          => ""
}
