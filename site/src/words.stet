// What the page says about the derby.
import ./rules/drop { Player }

pub table name_of(player: Player) -> Str {
  :amber => "Amber"
  :teal  => "Teal"
}
