// Damages the table's real memory in the middle of a call, which flip_bit can't do.
//
// The table has a page of its own, which is protected, so a call stops before each instruction that
// touches it. Those stops are the call's moments. A flip at any other time is just like one at the
// next stop, or after the call.
#include "table.h"

enum { slot_bits = 128, group_bits = 1024, max_keys = 203, max_image_size = 4096 };

// All that a call gives back.
typedef struct {
  table_Answer answer;
  table_Report report;
  table_Listed listed;
  table_Entry entries[max_keys];
  uint8_t image[max_image_size];
} Result;

extern table_Table *table;
extern Result result;

// What's being tried, and how many trials have gone wrong.
extern char trying[200];
extern long failures;

void start_rig(void);

// Makes one trial for each moment of the call and each of the bits, from the table as it is now.
// The judge is called once the call has returned, and says whether all is well.
void flip_at_each_moment(void (*call)(void), const int *bits, int bit_count, bool (*judge)(int bit));

// Sticks a bit at 0 or 1, and keeps it there through the calls that the rig makes, until it's freed.
void stick(int bit, bool level);
void free_stuck_bit(void);

// Makes a call with no flip.
void run(void (*call)(void));

// Calls that leave what they give in `result`.
void list(void);
void take_report(void);
void forget_losses(void);

// Flips a bit of a key's slot and one of its parity, which is beyond repair.
void destroy(uint32_t key);

// The first bit of one of the table's own slots, such as those that hold its counts.
enum { repairs_slot = 0, losses_slot = 1 };
int own_slot(int index);

bool is_found(table_Answer answer, uint64_t value);
