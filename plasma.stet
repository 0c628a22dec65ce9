// Simulates a plasma ring that drifts up or down among coils and conducting walls, for a C program
// that wants to try its controller.
