// An application that polls through brief helpers. It's in C, since forking Python would take a
// good part of the time that a helper is meant to use.
//
//     poller STEPS MS [PLUGIN...]
//
// With the plug-in `poll`, it takes the steps once in every 130 ms, and whichever process is left
// at their end works for MS. Each step is a letter:
//
//     w  go on in a child, and wait for it
//     f  go on in a child, and don't wait
//     c  collect the children that have exited
//     s  start a session
//     t  go on in another thread
//     k  be killed
//     i  stay, and do nothing
#include <pthread.h>
#include <signal.h>
#include <stdlib.h>
#include <string.h>
#include <sys/wait.h>
#include <time.h>
#include <unistd.h>

static double work_ms;

static double now_ms(clockid_t clock) {
  struct timespec now;
  clock_gettime(clock, &now);
  return now.tv_sec * 1e3 + now.tv_nsec / 1e6;
}

static void *take_steps(void *steps) {
  for (char *step = steps; *step; step++) {
    pthread_t thread;
    switch (*step) {
      case 'w': if (fork()) { wait(0); return 0; } break;
      case 'f': if (fork()) return 0; break;
      case 'c': while (waitpid(-1, 0, WNOHANG) > 0) {} break;
      case 's': setsid(); break;
      case 't': pthread_create(&thread, 0, take_steps, step + 1); pthread_join(thread, 0); return 0;
      case 'k': raise(SIGKILL); break;
      case 'i': pause(); break;
    }
  }

  while (now_ms(CLOCK_PROCESS_CPUTIME_ID) < work_ms) {}
  return 0;
}

int main(int count, char **words) {
  int polls = 0;
  for (int at = 3; at < count; at++) polls |= !strcmp(words[at], "poll");
  if (!polls) pause();

  work_ms = atof(words[2]);
  pid_t application = getpid();
  for (double due = now_ms(CLOCK_MONOTONIC) + 130;; due += 130) {
    take_steps(words[1]);
    if (getpid() != application) _exit(0);
    double left = due - now_ms(CLOCK_MONOTONIC);
    if (left > 0) usleep(left * 1e3);
  }
}
