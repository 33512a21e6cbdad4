fn week(seed: u64) -> Text {
  List.filled_by(5, at => name(Schedule(seed).on_day(at + 1))).join(" ")
}

test week {
  7                     => "B4 E1 8E BB E8"
  82                    => "FF AC D9 86 B3"
  83                    => "80 AD DA 87 B4"
  0xffff_ffff_ffff_ffff => "AC D9 86 B3 E0"
}

test fits {
  0xb3_ffff, 0xb4 => false
  0xb4_0000, 0xb4 => true
  0xb4_ffff, 0xb4 => true
  0xb5_0000, 0xb4 => false
}
