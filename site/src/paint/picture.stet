// Paints one frame of the scene.
import browser
import ../motion/scene { Scene }
import ./props
import ./strand { Pen }

pub fn paint(pen: Pen, scene: Scene, width: F64, height: F64) {
  places = scene.cable.cord.beads.map(bead => bead.place())
  scale = min(width / 600.0, height / 560.0)
  pen.save()
  pen.translate(width / 2.0, height / 2.0)
  pen.scale(scale, scale)
  props.paint_pocket(pen, scene.pocket.offset, 1.0)
  strand.paint(pen, places, strand.earphone)
  props.paint_ends(pen, places, 1.0)
  pen.restore()
}
