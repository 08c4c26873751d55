import ./groups { mum_and_dad, with_two_groups }

fn meaning(name: Str) -> Meaning? { meaning_of(name, with_two_groups()) }

test meaning {
  " "            => Meaning.nobody
  "the COUPLE"   => Meaning.couple
  "grandpa  joe" => Meaning.guest(PersonId(13), "Grandpa Joe")
  "MUM AND DAD"  => Meaning.group(mum_and_dad, "Mum and Dad")
  "Couples"      => none
}
