#include <stdio.h>
#include "arm.h"

int main(void)
{
    struct arm_joints joints = { .q_shoulder = 0.0, .q_elbow = 0.5 };
    struct arm_tools tools;
    arm_kinematics(&joints, &tools);

    const double *at = tools.tool_tip.position;
    const double *rate = tools.tool_tip.per_elbow;
    const double *aim = tools.tool_tip.x_axis;
    printf("position:  %.3f %.3f %.3f\n", at[0], at[1], at[2]);
    printf("per elbow: %.3f %.3f %.3f\n", rate[0], rate[1], rate[2]);
    printf("x axis:    %.3f %.3f %.3f\n", aim[0], aim[1], aim[2]);
}
