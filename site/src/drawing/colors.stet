// The colors of the metals and the powder coats.
import ../rules/job { Color, Job }
import ../rules/shop { Metal }

pub table metal_color(metal: Metal) -> Literal {
  :galvanized => "#8fa9c2"
  :aluminum   => "#e6edf5"
  :stainless  => "#b4b8bf"
  :copper     => "#dd7a3c"
}

pub table powder_color(color: Color) -> Literal {
  :red    => "#c0281f"
  :yellow => "#ffb400"
  :green  => "#1f7d4b"
  :blue   => "#2165c9"
  :white  => "#fffaf0"
  :black  => "#4a4f5c"
}

pub fn piece_color(job: Job) -> Literal {
  if job.setting is :outdoors(:powder(color)) {
    powder_color(color)
  } else {
    metal_color(job.stock.metal)
  }
}
