{
  "left": {"width": 1280, "height": 960, "fx": 1200, "fy": 1200, "cx": 645, "cy": 475, "k1": 0.12, "p1": 0.001},
  "right": {"width": 1280, "height": 960, "fx": 1200, "fy": 1200, "cx": 645, "cy": 475, "k1": 0.12, "p1": 0.001},
  "rotation": [0, 0.06, 0],
  "translation_m": [-0.25, 0, 0],
  "near_m": 0.6,
  "far_m": 1.6
}
