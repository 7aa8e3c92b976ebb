// Writes a collection like the one that years of backups leave, to time dupes on.
//
//     cc -O2 -fopenmp -o tmp/collection bench/collection.c -lm
//     tmp/collection FOLDER [COUNT [SEED]]
//
// 100,000 pictures take 9 GB. The seed also chooses the fixed camera's view and what it sees.
#include <math.h>
#include <stdint.h>
#include <stdio.h>
#include <stdlib.h>
#include <sys/stat.h>

typedef uint64_t Seed;
typedef struct { float c[3]; } Color;
typedef struct { float x, y, w, h; Color color; } Box;
enum Kind { LANDSCAPE, ROOM, PAGE, BLANK };

typedef struct {
  enum Kind kind;
  Seed seed;
  float horizon, hills, texture, margin, lines;
  Color top, middle, bottom;
  Box boxes[8];
  int box_count;
} Scene;

// One file: how a scene was shot, and what was done to it afterward.
typedef struct {
  Scene scene;
  int width, height, channels, is_deep, turn;
  float shift_x, shift_y, gain, offset;
  Seed grain;
} Shot;

static Seed mix(Seed x) {
  x = (x ^ x >> 30) * 0xbf58476d1ce4e5b9;
  x = (x ^ x >> 27) * 0x94d049bb133111eb;
  return x ^ x >> 31;
}

static float unit(Seed x) { return (mix(x) >> 40) / 16777216.0f; }
static Seed next(Seed *rng) { return mix(*rng += 0x9e3779b97f4a7c15); }
static float between(Seed *rng, float low, float high) { return low + (high - low) * unit(next(rng)); }
static float blend(float a, float b, float share) { return a + (b - a) * share; }

// Smooth noise from -1 to 1.
static float noise(Seed seed, float x, float y) {
  int column = x + 64, row = y + 64;
  float across = x + 64 - column, down = y + 64 - row;
  Seed at = seed + column + row * 65537ull;
  return 2 * blend(blend(unit(at), unit(at + 1), across),
                   blend(unit(at + 65537), unit(at + 65538), across), down) - 1;
}

static Color tinted(Seed *rng, float red, float green, float blue, float light, float tint) {
  float gain = between(rng, 1 - light, 1 + light);
  Color color = {{red, green, blue}};
  for (int c = 0; c < 3; c++) color.c[c] = color.c[c] * gain + between(rng, -tint, tint);
  return color;
}

static Scene new_scene(Seed *rng, enum Kind kind) {
  Scene s = {kind, next(rng), between(rng, .3, .7), between(rng, .02, .15), between(rng, 8, 35)};
  if (kind == LANDSCAPE) {
    s.top = tinted(rng, 90, 140, 215, .15, 25), s.middle = tinted(rng, 190, 205, 225, .1, 15);
    s.bottom = tinted(rng, 80, 100, 55, .35, 25), s.box_count = next(rng) % 4;
  } else if (kind == ROOM) {
    s.top = s.middle = tinted(rng, 190, 180, 160, .2, 20), s.bottom = tinted(rng, 110, 80, 55, .3, 20);
    s.horizon = between(rng, .6, .8), s.hills = 0, s.texture /= 3, s.box_count = 3 + next(rng) % 5;
  } else {
    s.top = kind == PAGE ? tinted(rng, 236, 234, 228, .06, 3) : tinted(rng, 128, 128, 128, .95, 4);
    s.margin = between(rng, .07, .14), s.lines = between(rng, 18, 40);
  }

  for (int i = 0; i < s.box_count; i++) {
    float most = kind == ROOM ? .3 : .14, w = between(rng, .03, most), h = between(rng, .05, most);
    float y = kind == ROOM ? between(rng, .1, .7) : between(rng, s.horizon - h, .9);
    s.boxes[i] = (Box){between(rng, 0, 1 - w), y, w, h, tinted(rng, 110, 100, 90, .7, 45)};
  }
  return s;
}

static Color paint(const Scene *s, float x, float y) {
  Color color = s->top;
  float light = 0;
  if (s->kind == PAGE) {
    float line = y * s->lines;
    Seed row = mix(s->seed + (int)line);
    float end = unit(row) < .08 ? 0 : unit(row) < .25 ? unit(row + 1) : 1;
    int is_ink = y > s->margin && y < 1 - s->margin && x > s->margin && x < end - s->margin
      && line - (int)line < .55 && unit(row + 2 + (int)(x * 45)) > .17;
    light = 5 * noise(s->seed, x * 2, y * 2) - is_ink * (90 + 110 * unit(row + 99 + (int)(x * 200)));
  } else if (s->kind != BLANK) {
    float horizon = s->horizon + s->hills * (noise(s->seed, x * 3, 0) + .3 * noise(s->seed, x * 11, 9));
    if (y < horizon) {
      for (int c = 0; c < 3; c++) color.c[c] = blend(s->top.c[c], s->middle.c[c], y / s->horizon);
      light = s->texture * noise(s->seed * 1 + 1, x * 4, y * 7) * .6;
    } else {
      color = s->bottom;
      light = s->texture * (noise(s->seed * 2 + 2, x * 6, y * 8) + .6 * noise(s->seed + 3e9, x * 30, y * 40));
    }
  }

  for (const Box *b = s->boxes; b < s->boxes + s->box_count; b++)
    if (x >= b->x && x < b->x + b->w && y >= b->y && y < b->y + b->h) color = b->color;
  for (int c = 0; c < 3; c++) color.c[c] += light;
  return color;
}

static Shot new_shot(Seed *rng, enum Kind kind) {
  static const float shapes[] = {.75, .75, .75, .75, .75, .75, .6667, .6667, .5625, 1.3333};
  Shot shot = {new_scene(rng, kind), between(rng, 96, 241), .gain = 1, .grain = next(rng)};
  shot.height = lroundf(shot.width * (kind == PAGE ? 1.3333f : shapes[next(rng) % 10]));
  shot.channels = next(rng) % 100 < (kind == PAGE ? 40 : 4) ? 1 : 3;
  return shot;
}

static enum Kind any_kind(Seed *rng) {
  int n = next(rng) % 10;
  return n < 5 ? LANDSCAPE : n < 8 ? ROOM : PAGE;
}

static Shot copy_of(Seed *rng, Shot shot) {
  int edit = next(rng) % 5, is_large = shot.width > 1000;
  if (edit == 1 || is_large) {
    int width = is_large ? 240 : shot.width * between(rng, .5, .9);
    shot.height = lroundf((float)shot.height * width / shot.width), shot.width = width;
  }
  if (edit == 2) shot.gain *= between(rng, 1, 1.25), shot.offset += between(rng, 0, 25);
  if (edit >= 3) shot.turn = 1 + next(rng) % 7;
  return shot;
}

static void save(const Shot *shot, const char *path) {
  int swaps = shot->turn & 4, w = swaps ? shot->height : shot->width, h = swaps ? shot->width : shot->height;
  FILE *file = fopen(path, "wb");
  if (!file) perror(path), exit(1);
  fprintf(file, "P%d\n%d %d\n%d\n", shot->channels == 1 ? 5 : 6, w, h, shot->is_deep ? 65535 : 255);
  for (int row = 0; row < h; row++) {
    for (int column = 0; column < w; column++) {
      int x = swaps ? row : column, y = swaps ? column : row;
      if (shot->turn & 1) x = shot->width - 1 - x;
      if (shot->turn & 2) y = shot->height - 1 - y;
      Color color = paint(&shot->scene, (x + .5f) / shot->width + shot->shift_x, (y + .5f) / shot->height + shot->shift_y);
      if (shot->channels == 1) color.c[0] = .3f * color.c[0] + .59f * color.c[1] + .11f * color.c[2];
      for (int c = 0; c < shot->channels; c++) {
        float grain = 8 * unit(shot->grain + (y * 8192 + x) * 3 + c) - 4;
        float level = fminf(fmaxf((color.c[c] + grain) * shot->gain + shot->offset, 0), 255);
        if (shot->is_deep) putc_unlocked((int)(level * 257) >> 8, file);
        putc_unlocked(shot->is_deep ? level * 257 : level + .5f, file);
      }
    }
  }
  fclose(file);
}

int main(int argc, char **argv) {
  if (argc < 2) return 2;
  int count = argc > 2 ? atoi(argv[2]) : 100000, n = 0;
  Seed rng = argc > 3 ? atoi(argv[3]) : 1;
  Shot *shots = malloc((count + 30) * sizeof(Shot));

  Shot camera = new_shot(&rng, next(&rng) % 2 ? ROOM : LANDSCAPE);
  float size = between(&rng, .04, .08);
  for (; n < count / 25; n++) {
    shots[n] = camera, shots[n].grain = next(&rng);
    shots[n].scene.boxes[shots[n].scene.box_count++] = (Box){
      between(&rng, 0, .92), between(&rng, 0, .88), size, size * 1.5, tinted(&rng, 110, 100, 100, .8, 70)};
  }

  int first_original = n;
  for (int i = 0; i < count / 2500; i++, n++) {
    shots[n] = new_shot(&rng, next(&rng) % 2 ? ROOM : LANDSCAPE);
    shots[n].width = between(&rng, 4000, 5657), shots[n].height = shots[n].width * 3 / 4;
    shots[n].is_deep = i % 10 == 0;
  }

  for (int i = 0; i < count / 50; i++) shots[n++] = new_shot(&rng, BLANK);
  for (int end = n + count / 10; n < end;) {
    Shot shot = new_shot(&rng, any_kind(&rng));
    for (int left = between(&rng, 3, 31); left > 0; left--) {
      shot.shift_x += between(&rng, -.01, .01), shot.shift_y += between(&rng, -.01, .01);
      shot.gain = between(&rng, .97, 1.03), shot.grain = next(&rng);
      shots[n++] = shot;
    }
  }

  while (n < count * 3 / 4) shots[n++] = new_shot(&rng, any_kind(&rng));
  for (int originals = n - first_original; n < count; n++)
    shots[n] = copy_of(&rng, shots[first_original + next(&rng) % originals]);

  mkdir(argv[1], 0777);
#pragma omp parallel for schedule(dynamic)
  for (int i = 0; i < n; i++) {
    char path[4096];
    int folder = i < first_original ? 0 : mix(i) % 360, end = sprintf(path, "%s", argv[1]);
    end += sprintf(path + end, "/backup-%d", 2010 + folder / 36), mkdir(path, 0777);
    end += sprintf(path + end, "/disk-%d", folder / 12 % 3), mkdir(path, 0777);
    end += sprintf(path + end, "/%02d", 1 + folder % 12), mkdir(path, 0777);
    sprintf(path + end, "/IMG_%06d.%s", i, shots[i].channels == 1 ? "pgm" : "ppm");
    save(&shots[i], path);
  }
}
