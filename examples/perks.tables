# Perks that have little to do with each other.
input student: yes, no
input autopay: yes, no
input tenure: 0..600
input days: 1..7

table perks: collect
  student | autopay | tenure | days
  yes     | -       | -      | -    => "campus edition"
  -       | yes     | -      | -    => "free month"
  -       | -       | >= 12  | -    => archive
  -       | -       | -      | 7    => crossword
  yes     | -       | -      | 7    => "book token"
