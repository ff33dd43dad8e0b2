{
  "ship": {
    "name": "Sample",
    "mass_t": 10000,
    "length_m": 100,
    "beam_m": 20,
    "draft_m": 5,
    "flat_side_m": 80,
    "side_area_m2": 2000,
    "front_area_m2": 400,
    "side_area_centre_m": -5,
    "sway_added_mass": 1
  },
  "orientation": {"heading_deg": 0, "quay_side": "starboard"},
  "ropes": {
    "plain": {"stretch_pct_to_kn": [[0, 0], [10, 1000]], "working_load_pct": 50},
    "stiff": {"stretch_pct_to_kn": [[0, 0], [1.5, 400]], "working_load_pct": 45}
  },
  "fender_types": {"plain": {"compression_m_to_kn": [[0, 0], [1, 1000]]}},
  "fenders": {"F1": {"x_m": -30, "type": "plain"}, "F2": {"x_m": 30, "type": "plain"}},
  "bollards": {
    "aft": {"x_m": -40, "setback_m": 12, "places": 2, "safe_load_kn": 300},
    "middle": {"x_m": 0, "setback_m": 0, "places": 2, "safe_load_kn": 200},
    "fore": {"x_m": 40, "setback_m": 12, "places": 2, "safe_load_kn": 300},
    "spare": {"x_m": 60, "setback_m": 12, "places": 2, "safe_load_kn": 100}
  },
  "fairleads": {"stern": {"x_m": -40, "height_m": 9}, "bow": {"x_m": 40, "height_m": 9}},
  "gangways": {"main": {"x_m": 0, "closes_along_m": 1, "closes_across_m": 0.5, "falls_at_m": 1.2}},
  "layouts": {
    "soft": {
      "fore breast": {"fairlead": "bow", "bollard": "fore", "rope": "plain", "pretension_kn": 0},
      "fore spring": {"fairlead": "bow", "bollard": "middle", "rope": "plain", "pretension_kn": 205},
      "aft spring": {"fairlead": "stern", "bollard": "middle", "rope": "plain", "pretension_kn": 205},
      "aft breast": {"fairlead": "stern", "bollard": "aft", "rope": "plain", "pretension_kn": 0}
    },
    "mixed": {
      "fore breast": {"fairlead": "bow", "bollard": "fore", "rope": "plain", "pretension_kn": 0},
      "fore spring": {"fairlead": "bow", "bollard": "middle", "rope": "plain", "pretension_kn": 205},
      "aft spring": {"fairlead": "stern", "bollard": "middle", "rope": "plain", "pretension_kn": 205},
      "aft breast": {"fairlead": "stern", "bollard": "aft", "rope": "plain", "pretension_kn": 0},
      "fore extra": {"fairlead": "bow", "bollard": "fore", "rope": "stiff", "pretension_kn": 0},
      "aft extra": {"fairlead": "stern", "bollard": "aft", "rope": "stiff", "pretension_kn": 0}
    }
  },
  "testing": {"seeds": [1], "minutes": 2, "gust_factor": 1, "directions": 4, "top_speed_kt": 60}
}
