// The role of the last mark in a text.
fn last_role(text: Str) -> MarkRole {
  chars = text.char_list()
  role_of_mark(chars, chars.find_last_where(char => is_punctuation(char)) else panic("no mark"))
}

test last_role {
  "118.5"       => :significant
  ".5"          => :significant
  "1/2"         => :significant
  "1,5"         => :significant
  "at -5"       => :significant
  "-½"          => :significant
  "½-5"         => :significant
  "1,000"       => :joining
  "1,000,000"   => :joining
  "1-½"         => :joining
  "2--3"        => :separating
  "090,180,270" => :separating
  "0.5,250"     => :separating
  "½-¾"         => :separating
  "1/½"         => :separating
  "FL-350"      => :unrelated
  "No.27"       => :unrelated
  "wait...5"    => :unrelated
  "Roger,250"   => :unrelated
  "27."         => :unrelated
}
