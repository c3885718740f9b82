// Lets layer.tests audit the layers that are kept.
pub fn layers_in(kept: Checkpoints) -> List<read Layer> {
  var layers: List<read Layer> = [kept.bottom]
  for spare in kept.spares { layers.push(spare) }
  layers
}
