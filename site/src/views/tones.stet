// The classes by which the style sheets color what's off or not set.
import ../rules/allowance { Figure }
import ../rules/seam { Standing }

pub table tone_of(figure: Figure) -> Literal {
  :meets(_) => ""
  :off(_)   => "off"
  :not_set  => "unset"
}

pub table tone_of_size(standing: Standing) -> Literal {
  :meets      => ""
  :not_set(0) => "unset"
  else        => "off"
}
