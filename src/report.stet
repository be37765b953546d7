// Describes a job in words and numbers.
import ./card { Card }

pub fn report(card: Card) -> Text {
  columns_per_rib = card.strips.pitch.columns_per_rib()
  columns_per_pose = columns_per_rib / F64(card.poses.size)
  """
    Ribs     {card.ribs} at {card.spacing.label()}, each over {columns_per_rib.to_fixed(4)} columns
    Poses    {card.poses.size}, each with {columns_per_pose.to_fixed(2)} columns to a rib

    """
}
