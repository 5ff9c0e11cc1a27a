// Makes some draws, and prints the bits that it used. Given those bits as its argument, it makes
// the same draws again.
import codec
import fairdraw { Bits }

fn new_deck() -> List<Text> {
  "♣♦♥♠".char_list().flat_map(suit => "23456789TJQKA".char_list().map(rank => "{rank}{suit}"))
}

fn print_draws(edit bits: Bits) {
  Console.print("Dice: {bits.between(1, 6)} and {bits.between(1, 6)}")

  var deck = new_deck()
  bits.shuffle(edit deck)
  Console.print("Hand: {deck[..5].join(" ")}")

  givers = ["Ann", "Bo", "Cy", "Di"]
  var receivers = copy givers
  bits.derange(edit receivers)
  gifts = List.filled_by(givers.size, i => "{givers[i]} to {receivers[i]}")
  Console.print("Gifts: {gifts.join(", ")}")

  Console.print("Invoices to audit: {bits.subset_positions(1_000_000, 4)}")
}

fn read_bytes() -> List<u8>? {
  match Env.args() {
    [] => Random.bytes(256)
    [hex] => codec.from_hex(hex)
    else => none
  }
}

fn main() -> u8 {
  bytes = read_bytes() else {
    Log.line("usage: demo [BITS IN HEX]")
    return 2
  }

  var bits = Bits(bytes)
  print_draws(edit bits) catch problem {
    Log.line("{problem}")
    return 1
  }

  Console.print("To replay these {bits.used()} bits: {codec.hex(bytes[..bits.used().ceil_div(8)])}")
  0
}
