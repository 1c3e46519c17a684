// The island as a heat camera would see it, which shows the tubes right through their roofs.
import shading { Rgb, rgb, smoothstep }
import ./light { facing_sun }
import ./maps { Spot }

pub fn color(spot: Spot, visible: Rgb) -> Rgb {
  sea = rgb(0.1, 0.16, 0.5) * (visible.g * 0.3 + 0.025)
  land = rgb(0.035, 0.03, 0.1) * (0.35 + facing_sun(spot.slope))
  sea
    .mix(land, smoothstep(-0.05, 0.05, spot.height))
    .mix(rgb(0.16, 0.02, 0.25), smoothstep(0, 0.25, spot.warmth))
    .mix(rgb(0.65, 0.05, 0.1), smoothstep(0.2, 0.55, spot.warmth))
    .mix(rgb(1.6, 0.3, 0.01), smoothstep(0.5, 0.85, spot.warmth))
    .mix(rgb(2, 1.4, 0.4), smoothstep(0.8, 1.02, spot.warmth))
}
