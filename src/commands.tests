test parse {
  "house diva E" => :order(:house(:diva, :e))
  "  H  j k "    => :order(:house(:jewel, :k))
  "h CUSHION b"  => :order(:house(:moss, :b))
  "move K a"     => :order(:move(:k, :a))
  "p c"          => :order(:prune(:c))
  "grain 12 2"   => :grain(12, 2)
  "grain 7"      => :grain(7, 1)
  "grain J"      => :grains_in(:j, 1)
  "g g 2"        => :grains_in(:g, 2)
  "if"           => :survey(none, none)
  "I 50"         => :survey(none, 50)
  "If Storm 0"   => :survey(:storm, 0)
  "h"            => :help
  "NEXT"         => :next
  ""             => :look
}

expect parse("house frog A") fails :unknown_species
expect parse(each("house cushio B", "house cushions B", "house orchid Z")) fails :unknown_species
expect parse(each("house cushion", "house cush moss B", "house t bromeliad B")) fails :house_usage
expect parse(each("h moss moss B", "h moss cushion B", "h diva orchid orchid B")) fails :house_usage
expect parse(each("h cushion Z", "h diva bromeliad", "h diva orchid orchid")) fails :unknown_flat
expect parse("prune L") fails :unknown_flat
expect parse("move A") fails :move_usage
expect parse("next week") fails :unknown_command
expect parse("prune") fails :prune_usage
expect parse("grain of truth") fails :grain_usage
expect parse("grain 1 2 3") fails :grain_usage
expect parse(each("grain L", "g z", "grain L 2")) fails :unknown_flat
expect parse(each("grain AB", "grain ?", "grain A B", "grain 1 A")) fails :grain_usage
expect parse(each("if 51", "if -1", "if 8 8", "if 99999999999999999999")) fails :survey_usage

expect parse(
  each("if 8 storm", "if storm 51", "if storm showers", "if storm 8 8")
) fails :survey_usage

expect parse(each("if d", "if s 8", "if snow", "if storms")) fails :unknown_rain

test "a rain can be cut to any start of its name that's two letters or longer" {
  rain = each(Rain.all)
  for size in 2..=rain.name.size {
    expect parse("if {rain.name[..size]}") == :survey(rain, none)
  }
}

test "a word can be cut to a letter, unless it throws a decade away" {
  (word, rest) = each(
    ("undo", ""),
    ("next", ""),
    ("look", ""),
    ("rules", ""),
    ("species", ""),
    ("grain", ""),
    ("grain", " 2"),
    ("move", " a b"),
  )
  expect parse(word[..1] + rest) == parse(word + rest)
  expect parse("q") fails :unknown_command
}
