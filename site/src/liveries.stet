// Each train's name and color, by its number.
pub data Livery { name: Literal, color: u32 }

pub const liveries: [Livery; _] = [
  Livery { name: "Cardinal", color: 0xd8352a },
  Livery { name: "Bluebird", color: 0x2f74e0 },
  Livery { name: "Goldfinch", color: 0xffcf24 },
  Livery { name: "Teal", color: 0x14b8b0 },
  Livery { name: "Martin", color: 0x9160c4 },
  Livery { name: "Oriole", color: 0xff8420 },
]
