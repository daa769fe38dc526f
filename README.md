# This Week in Past Years

Browses a weekly paper's archive by when events happened.
