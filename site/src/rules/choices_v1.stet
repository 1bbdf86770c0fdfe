// How choices were saved, in browsers and in links, when the sample was the only kit.
import json { Json }
import ./setup { FocalLength, Framing, Gap, RollWidth }

pub table LensV1 | focal_length: FocalLength {
  mm35           | 35
  mm50           | 50
  mm85           | 85
  mm105          | 105
  mm135          | 135
  mm200          | 200
}

pub table BackdropV1 | width: RollWidth {
  cm100              | 100
  cm136              | 136
  cm180              | 180
  cm218              | 218
  cm272              | 272
  cm356              | 356
}

pub data ChoicesV1 {
  framing: Framing? = none,
  lens: LensV1? = none,
  backdrop: BackdropV1? = none,
  gap: Gap? = none,
}

pub LensV1 is Json
pub BackdropV1 is Json
pub ChoicesV1 is Json
