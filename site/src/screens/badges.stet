import ../rules/review { Level }

pub view LevelBadge(level: Level) {
  <span class="level level-{level.name}">{level.label}</span>
}
