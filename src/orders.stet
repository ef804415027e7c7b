// The garments that customers ask for, and the deal of a printed bolt and two order books.
import random
import ./cloth { bolt_height, bolt_width }
import ./fitting { Motif, Shape, Spot }

pub type Tailor = player | rival

pub fn Tailor.other(self) -> Tailor {
  if self is :player { :rival } else { :player }
}

// Garments with the same fee are about as hard to finish, and each tailor gets one of them.
pub table Garment | fee: Int {
  headwrap        | 5
  apron           | 5
  sash            | 5
  trousers        | 12
  skirt           | 12
  blouse          | 12
  dress           | 15
  kaftan          | 15
  waistcoat       | 19
  shirt           | 19
  cap             | 26
  bib             | 26
}

pub table Panel   | garment: Garment | title: Str     | shape: Shape {
  headwrap_cloth  | :headwrap        | "cloth"        | Shape { long: 5, short: 2 }
  apron_front     | :apron           | "front"        | Shape { long: 4, short: 2 }
  sash_band       | :sash            | "band"         | Shape { long: 6, short: 2 }
  trousers_left   | :trousers        | "left leg"     | Shape { long: 5, short: 2, grain: :along }
  trousers_right  | :trousers        | "right leg"    | Shape { long: 5, short: 2, grain: :along }
  skirt_front     | :skirt           | "front"        | Shape { long: 4, short: 2, grain: :across }
  skirt_back      | :skirt           | "back"         | Shape { long: 4, short: 2, grain: :across }
  blouse_body     | :blouse          | "body"         | Shape { long: 4, short: 3 }
  blouse_yoke     | :blouse          | "yoke"         | Shape { long: 3, short: 2, grain: :along }
  dress_body      | :dress           | "body"         | Shape { long: 4, short: 2 }
  dress_collar    | :dress           | "collar"       | Shape { long: 3, short: 1, motif: :mango }
  kaftan_body     | :kaftan          | "body"         | Shape { long: 5, short: 2 }
  kaftan_collar   | :kaftan          | "collar"       | Shape { long: 3, short: 1, motif: :star }
  waistcoat_back  | :waistcoat       | "back"         | Shape { long: 3, short: 3 }
  waistcoat_left  | :waistcoat       | "left front"   | Shape { long: 4, short: 2, grain: :along }
  waistcoat_right | :waistcoat       | "right front"  | Shape { long: 4, short: 2, grain: :along }
  shirt_body      | :shirt           | "body"         | Shape { long: 4, short: 3 }
  shirt_left      | :shirt           | "left sleeve"  | Shape { long: 3, short: 2, grain: :across }
  shirt_right     | :shirt           | "right sleeve" | Shape { long: 3, short: 2, grain: :across }
  cap_crown       | :cap             | "crown"        | Shape { long: 3, short: 3, motif: :mango }
  bib_front       | :bib             | "front"        | Shape { long: 3, short: 3, motif: :star }
}

pub fn Garment.panels(self) -> List<Panel> { Panel.all.filter(panel => panel.garment == self) }

pub data Order { tailor: Tailor, garment: Garment }

// One panel of one tailor's order.
pub data Need { tailor: Tailor, panel: Panel }

pub fn Need.order(self) -> Order { Order { tailor: @tailor, garment: @panel.garment } }

pub fn Order.needs(self) -> List<Need> {
  claim every need: Need {
    result.has(need) == (need.tailor == @tailor and need.panel.garment == @garment)
  }

  @garment.panels().map(panel => Need { tailor: @tailor, panel })
}

// All that's settled before the first cut.
pub data Deal { print: List<Spot>, orders: List<Order> }

pub fn Deal.book(self, tailor: Tailor) -> List<Order> {
  @orders.filter(order => order.tailor == tailor)
}

// The same seed always gives the same deal.
pub fn deal(seed: Int) -> Deal {
  var rng = random.new(seed)
  Deal { print: print_bolt(edit rng), orders: take_orders(edit rng) }
}

const motif_spacing = 3

// Every other row has a line of alternating motifs, which starts at a random place.
fn print_bolt(edit rng: random.Rng) -> List<Spot> {
  var print = List<Spot>()
  for y in 1..bolt_height by 2 {
    var motif: Motif = if rng.below(2) == 0 { :mango } else { :star }
    for x in rng.below(motif_spacing)..bolt_width by motif_spacing {
      print.push(Spot { x, y, motif })
      motif = if motif is :mango { :star } else { :mango }
    }
  }

  print
}

fn take_orders(edit rng: random.Rng) -> List<Order> {
  var orders = List<Order>()
  for same_fee in Garment.all.chunks_by(garment => garment.fee) {
    var garments = copy same_fee
    rng.shuffle(edit garments)
    orders.push(Order { tailor: :player, garment: garments[0] })
    orders.push(Order { tailor: :rival, garment: garments[1] })
  }

  orders
}
