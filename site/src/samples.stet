// Parties to start from, each of which shows something different.
import ./party { Friend, Party }
import ./ranking { Dinner }

pub const friend_names: List<Text> = [
  "Ada", "Ben", "Cleo", "Dev", "Eli", "Fay", "Gus", "Hana", "Ivo", "Jun", "Kit", "Lola",
]

// Each word of `rankings` is one friend's ranking, as the dinners' initials.
pub table Sample | title: Str                 | menu: Str                                       | rankings: Str {
  friday         | "Friday night"             | "Pizza Curry Noodles Tacos Salad"               | "CTNPS PTSCN TNPSC CNPTS PCNTS NPTSC TPSCN"
  classic        | "The smallest whirlpool"   | "Pizza Curry Noodles"                           | "PCN CNP NPC"
  wall           | "Stuck behind a wall"      | "Sushi Burgers Dumplings Omelet Fondue Lobster" | "BDSOLF ODBLSF SBFDOL SBDLFO OFDSLB"
  compromise     | "Everyone's second choice" | "Dumplings Pizza Curry Tacos"                   | "CDTP CDPT PDTC TDPC PDCT"
  ties           | "Too close to call"        | "Pasta Burgers Sushi Falafel"                   | "PBSF FPBS SBFP SFBP"
  banquet        | "The banquet"              | "Pizza Curry Noodles Tacos Sushi Burgers Dumplings" | "CPSTDNB TBDPSNC CPNBSDT DCPTSNB NBTDCPS BSPCNTD BNTSDCP SBNDPTC SNTDPCB NDCBSPT TBNDCSP"
}

pub fn Sample.party(self) -> Party {
  menu: List<Dinner> = @menu.words().list().map(word => "{word}")
  var friends = List<Friend>()
  for initials in @rankings.words() {
    ranking = menu.sorted_by(dinner => initials.find(dinner[0]) else panic("{dinner} has no place"))
    friends.push(Friend { name: friend_names[friends.size], ranking })
  }

  Party.from_names(menu, menu, friends) else panic("{@title} isn't a valid party")
}
