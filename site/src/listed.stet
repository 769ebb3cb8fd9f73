// The 100 openings, written out. Tying them all would take seconds, so their pictures are drawn
// from here, and opening.tests checks that these are the knots that are played.
import ./floor { Dot, dot_at }
import ./knot { Knot, party_size }
import ./opening { KnotNumber }

const knots: List<Knot> = published.map(line => parse(line) else panic("a knot breaks a rule"))

pub fn pictured(number: KnotNumber) -> Knot { knots[number - 1] }

fn parse(line: Str) -> Knot? {
  var places = [Dot { x: 0, y: 0 }; party_size]
  written = line.split(' ').list()
  for person in 0..party_size {
    (x, y) = (try written.get(person)).cut(',')
    places[person] = try dot_at(try x.to_int(), try y?.to_int())
  }

  Knot.at(places)
}

// Each guest's column and row, from Ada to Lola. Saved games and the book rely on these staying as
// they are.
pub const published: List<Text> = [
  "4,5 6,1 7,5 4,1 7,2 8,4 4,3 5,7 0,7 3,4 4,8 0,5",  // 1
  "3,1 6,1 3,4 4,0 5,4 4,8 0,5 1,7 6,7 3,6 2,3 7,3",  // 2
  "4,2 6,6 3,5 7,3 7,8 4,6 8,5 5,8 4,4 1,0 3,1 0,3",  // 3
  "0,3 4,1 8,2 4,4 7,0 6,4 5,0 5,5 1,7 2,4 4,8 0,6",  // 4
  "6,0 3,3 8,3 4,0 7,4 4,7 2,4 3,8 0,8 4,5 3,1 5,4",  // 5
  "7,3 6,0 4,4 7,1 4,1 1,5 2,8 5,7 0,7 4,8 3,5 2,3",  // 6
  "2,1 6,3 4,0 3,2 3,5 4,7 8,4 5,5 1,6 6,6 2,4 6,1",  // 7
  "6,0 4,3 8,1 4,1 7,4 5,8 2,5 6,7 3,8 4,5 0,7 2,3",  // 8
  "5,4 1,2 4,5 8,4 4,1 6,5 2,8 1,4 5,7 1,6 3,2 7,1",  // 9
  "2,2 6,3 5,7 3,3 3,7 7,4 2,4 2,8 0,4 4,1 5,5 6,1",  // 10
  "4,4 8,1 5,5 6,2 7,5 4,8 1,5 4,2 0,4 3,1 3,6 0,2",  // 11
  "5,3 6,5 2,2 4,6 7,2 3,5 7,6 4,8 2,4 4,0 0,3 1,6",  // 12
  "0,4 3,0 3,4 7,4 5,8 5,3 8,6 6,7 2,5 0,2 4,2 1,0",  // 13
  "7,4 7,0 3,2 8,2 4,5 5,8 1,5 2,8 3,6 0,7 3,4 5,0",  // 14
  "2,4 6,4 8,3 7,6 4,2 8,5 4,7 3,3 0,4 4,5 0,2 4,0",  // 15
  "7,5 7,2 4,2 8,4 4,5 1,7 1,2 3,3 3,8 0,4 5,4 5,1",  // 16
  "3,1 5,5 6,1 4,4 8,4 7,8 7,3 3,6 0,3 3,3 1,1 1,5",  // 17
  "8,1 7,4 5,1 8,3 3,3 4,7 0,5 5,5 1,7 1,4 4,0 4,4",  // 18
  "5,4 4,0 8,1 4,3 8,3 5,2 6,6 3,4 3,7 0,6 4,6 1,7",  // 19
  "4,1 7,3 6,7 5,3 4,6 8,4 3,4 6,0 2,3 1,7 5,5 1,5",  // 20
  "5,4 8,3 4,1 7,4 6,0 6,5 2,8 0,6 3,4 5,7 1,4 2,6",  // 21
  "7,0 6,3 5,0 7,2 3,4 3,7 0,8 4,6 1,4 5,2 2,6 3,2",  // 22
  "5,2 5,5 6,1 8,5 4,3 7,2 6,6 2,8 2,3 0,7 3,6 1,4",  // 23
  "3,1 5,5 8,4 4,7 7,6 7,3 6,7 3,5 0,1 3,3 2,0 0,3",  // 24
  "1,1 2,4 7,4 8,6 4,7 5,3 7,7 5,8 4,5 0,2 4,1 0,4",  // 25
  "6,0 7,4 4,0 7,2 3,5 6,5 2,7 5,3 4,7 1,6 0,3 4,2",  // 26
  "1,4 3,0 7,3 7,7 3,4 4,8 8,5 5,6 5,3 2,6 2,1 5,1",  // 27
  "5,0 8,3 4,1 8,1 5,2 1,5 5,7 2,6 5,5 1,7 2,3 4,4",  // 28
  "2,0 5,4 7,8 7,3 6,7 8,6 4,5 2,2 2,7 1,5 5,2 1,3",  // 29
  "2,0 5,2 4,4 7,8 7,4 4,7 8,5 3,5 3,2 1,3 6,3 2,4",  // 30
  "6,3 2,5 5,1 5,4 8,8 3,8 7,6 3,3 0,3 4,5 1,2 3,0",  // 31
  "5,4 4,0 7,3 3,2 6,0 3,4 5,8 7,7 3,8 4,5 0,3 2,0",  // 32
  "2,2 6,4 4,0 8,3 4,4 7,6 3,8 3,3 1,7 6,7 2,4 6,2",  // 33
  "4,4 1,0 5,3 8,6 7,3 4,7 8,4 7,7 5,5 0,5 3,1 0,1",  // 34
  "1,2 6,2 2,1 4,5 8,8 6,6 3,6 0,6 4,3 5,7 1,4 4,1",  // 35
  "3,0 4,2 7,6 6,2 5,4 6,7 2,4 5,8 7,4 3,6 2,2 0,3",  // 36
  "0,2 4,4 4,1 6,5 8,7 7,4 7,8 4,6 0,4 2,1 2,6 5,2",  // 37
  "3,5 4,1 8,4 7,0 3,2 5,4 4,8 0,8 2,7 6,5 2,3 6,1",  // 38
  "6,1 2,3 4,0 7,4 3,7 8,7 5,5 5,8 3,5 0,1 4,3 2,0",  // 39
  "4,1 8,4 4,3 6,0 6,5 3,7 3,4 5,7 1,4 3,2 1,6 5,4",  // 40
  "0,0 3,3 7,0 6,4 8,7 4,7 8,5 6,8 4,4 0,2 5,2 1,3",  // 41
  "2,4 5,1 2,2 4,5 8,2 6,3 5,6 0,6 2,8 1,5 3,1 6,5",  // 42
  "4,2 0,4 1,0 4,4 7,7 4,7 8,4 6,8 6,5 3,6 0,2 3,0",  // 43
  "7,2 8,4 5,1 5,6 1,4 2,8 0,5 4,4 0,7 4,7 6,3 3,1",  // 44
  "8,0 5,3 6,6 2,3 5,7 6,4 3,6 0,4 4,4 1,6 1,1 4,0",  // 45
  "0,4 2,5 6,3 2,1 4,5 8,8 8,3 5,7 4,3 0,6 1,2 4,1",  // 46
  "4,3 6,0 5,4 8,6 6,3 4,1 8,3 4,6 0,5 4,8 2,4 1,7",  // 47
  "5,2 1,5 4,1 0,2 4,5 5,8 7,4 3,7 8,7 5,4 2,3 1,1",  // 48
  "5,1 0,1 4,2 2,6 5,5 7,6 3,7 2,4 5,7 7,3 3,0 1,3",  // 49
  "0,5 4,4 2,0 6,2 7,5 3,8 6,7 6,4 2,5 3,1 3,6 4,2",  // 50
  "3,1 7,0 4,2 3,6 7,4 3,4 6,7 2,5 6,5 5,3 1,3 0,5",  // 51
  "3,5 3,1 7,2 4,2 5,5 4,8 8,8 4,6 1,6 5,3 1,3 5,1",  // 52
  "1,1 4,1 4,6 8,4 6,7 3,8 3,3 3,0 2,2 6,4 2,7 5,3",  // 53
  "5,2 6,5 8,1 4,1 8,3 4,4 2,8 1,4 4,6 1,7 3,3 6,0",  // 54
  "2,5 4,1 7,5 8,2 6,6 2,3 4,7 0,7 3,6 5,4 2,0 6,3",  // 55
  "8,4 5,0 5,5 8,2 4,1 7,5 4,4 0,3 2,5 0,7 2,3 4,6",  // 56
  "3,2 4,6 4,1 7,4 4,8 6,6 7,2 3,5 1,2 5,3 1,6 0,3",  // 57
  "0,3 4,2 8,5 5,1 3,5 7,3 7,8 2,8 0,5 1,1 4,4 3,0",  // 58
  "1,3 5,1 3,4 4,0 5,4 4,6 8,5 4,8 1,8 1,5 2,2 6,3",  // 59
  "3,0 3,5 5,1 7,4 6,8 6,5 7,7 4,4 1,5 1,0 5,3 0,3",  // 60
  "3,4 7,3 3,0 6,1 6,6 5,3 8,5 4,5 0,6 1,2 1,7 0,4",  // 61
  "8,3 8,0 6,3 4,6 0,7 3,7 1,5 6,5 4,4 2,8 2,3 6,1",  // 62
  "5,0 2,4 3,1 6,3 3,7 7,4 7,8 3,5 6,6 4,3 0,1 1,3",  // 63
  "3,0 0,4 4,2 6,4 7,7 4,6 8,5 5,7 3,3 1,5 0,2 4,4",  // 64
  "0,3 4,0 8,0 6,4 5,8 4,4 6,7 3,7 7,5 2,5 2,0 3,3",  // 65
  "8,1 6,2 3,3 6,4 5,0 4,4 4,7 1,5 5,6 1,7 3,5 4,1",  // 66
  "8,1 4,0 8,3 6,0 3,3 6,7 1,7 5,8 3,5 0,4 3,8 5,4",  // 67
  "5,4 2,1 6,3 7,6 3,8 6,7 7,4 3,6 0,3 4,1 1,5 1,2",  // 68
  "8,6 7,2 5,5 8,4 6,8 3,5 1,1 1,5 4,2 0,4 2,2 4,4",  // 69
  "6,5 5,2 8,2 4,3 1,5 5,6 0,6 3,7 4,5 1,7 2,3 6,0",  // 70
  "4,4 6,0 6,5 2,2 7,2 4,6 8,3 5,7 1,6 3,8 2,4 3,1",  // 71
  "6,1 4,3 7,3 4,1 5,4 4,8 3,4 6,6 2,5 5,7 0,7 2,3",  // 72
  "1,0 4,1 0,4 3,0 5,4 8,7 4,6 8,5 5,8 1,6 1,2 4,3",  // 73
  "3,6 7,4 5,6 8,6 5,4 7,7 3,4 0,4 3,0 4,3 1,0 5,2",  // 74
  "0,3 3,0 3,3 7,4 3,7 8,7 4,4 4,8 3,5 5,6 5,2 1,0",  // 75
  "1,4 2,0 5,4 2,5 6,3 7,5 3,6 7,7 4,7 4,2 0,3 4,0",  // 76
  "0,1 3,0 3,3 7,5 3,8 4,4 6,8 6,4 3,6 6,2 1,2 4,1",  // 77
  "8,3 4,0 5,3 7,1 6,4 1,4 4,7 1,8 4,5 3,8 1,6 4,2",  // 78
  "5,4 7,2 7,7 8,3 4,3 8,5 4,7 0,4 3,4 1,8 1,3 4,1",  // 79
  "6,5 2,2 5,2 8,5 7,8 7,3 3,6 0,6 4,3 5,6 1,4 4,1",  // 80
  "4,3 8,5 4,5 6,2 5,6 6,8 7,4 3,2 0,3 2,5 2,1 0,5",  // 81
  "2,3 5,0 8,2 6,3 2,1 3,5 4,7 0,6 5,6 1,7 5,4 3,0",  // 82
  "6,5 3,1 6,2 7,0 4,3 3,7 7,6 3,4 0,8 4,5 5,1 2,3",  // 83
  "1,2 3,6 7,5 5,7 5,3 4,5 7,8 6,4 2,5 3,3 0,4 3,0",  // 84
  "2,3 3,0 0,2 5,2 7,6 4,6 8,4 4,4 6,8 5,5 1,4 1,0",  // 85
  "1,3 4,4 3,0 7,1 8,5 4,7 6,5 1,5 5,3 6,7 2,4 4,1",  // 86
  "2,4 5,0 6,4 6,8 4,6 7,7 2,7 4,4 0,3 5,3 3,0 6,2",  // 87
  "5,0 5,5 7,1 3,0 6,2 4,4 3,8 2,6 5,7 0,7 4,6 2,3",  // 88
  "3,5 6,1 8,0 5,3 4,7 7,4 6,6 1,6 4,2 1,4 5,5 2,1",  // 89
  "3,0 5,4 8,5 6,8 6,3 4,7 8,7 4,5 0,3 3,2 0,1 1,4",  // 90
  "7,1 5,4 4,0 8,3 4,2 5,6 1,4 4,8 4,5 1,8 0,6 3,4",  // 91
  "2,3 6,0 5,4 4,0 8,2 6,6 3,8 4,5 1,7 5,8 2,5 6,2",  // 92
  "1,0 2,4 6,2 6,6 2,8 6,8 4,4 7,5 3,6 3,1 0,3 5,3",  // 93
  "5,2 8,2 4,4 8,5 7,1 6,5 3,2 3,7 0,4 0,8 4,6 2,4",  // 94
  "3,1 2,5 5,3 8,6 4,7 8,4 7,7 3,6 1,2 0,0 3,3 1,4",  // 95
  "4,6 2,2 6,3 5,0 8,4 6,6 8,8 5,4 0,4 4,2 1,6 1,3",  // 96
  "4,5 1,4 2,0 6,3 4,7 8,6 4,3 6,7 2,5 3,2 1,1 6,1",  // 97
  "1,4 4,0 3,4 7,5 4,7 8,8 6,4 6,7 2,6 1,2 5,2 2,0",  // 98
  "7,0 4,1 8,1 5,0 8,4 5,6 1,6 3,3 3,7 0,4 1,8 4,4",  // 99
  "4,1 5,5 5,0 6,3 2,4 4,8 0,6 2,8 4,4 2,6 3,3 7,2",  // 100
]
