// Each x is an observed reading, and each dot a missing one.
fn covers(picture: Str, length: Int) -> Bool {
  is_covered_twice(picture.bytes.map(mark => if mark == 'x' { some(1.0) } else { none }), length)
}

test covers {
  "", 2                       => false
  "........", 2               => false
  "xxxxxxx", 4                => false
  "xxxxxxxx", 4               => true
  "..xxxxxxx...", 4           => false
  "..xxxxxxxx..", 4           => true
  "xx.xxxxx", 4               => true
  "xx..xxxx", 4               => false
  "xxxx...........x", 4       => false
  "xxxx........xxxx", 4       => true
  "xxx.xxx.xxx.", 4           => true
  "x.x.x.x.x.x.", 2           => false
  "xxxxxxxx", Int.max_value() => false
}
